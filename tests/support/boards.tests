// Makes the items and groups that tests draw.
import outlines { Group, Rect }
import random

pub fn rect(x: Int, y: Int, width: Int, height: Int) -> Rect {
  Rect { x: F64(x), y: F64(y), width: F64(width), height: F64(height) }
}

pub fn card(x: Int, y: Int) -> Rect { rect(x, y, 80, 60) }

pub fn group(take members: List<Int>, margin: F64? = none, parent: Int? = none) -> Group {
  Group { members, margin, parent }
}

// Groups that give nothing but their members.
pub fn plain_groups(members: [List<Int>]) -> List<Group> { members.map(ids => group(ids)) }

// An item with x and y swapped.
pub fn flipped(card: Rect) -> Rect {
  Rect { x: card.y, y: card.x, width: card.height, height: card.width }
}

// Puts the groups in a random order, and makes most of them the child of one that's earlier in it.
pub fn with_random_parents(edit rng: random.Rng, take groups: List<Group>) -> List<Group> {
  var order = List.filled_by(groups.size, i => i)
  rng.shuffle(edit order)
  for i in 1..order.size {
    if rng.below(6) > 0 {
      groups[order[i]].parent = order[max(rng.below(i), rng.below(i))]
    }
  }

  groups
}

// Gives most of the groups a margin of their own, which is often the least or the most allowed.
pub fn with_random_margins(edit rng: random.Rng, groups: [Group], margin: F64) -> List<Group> {
  groups.map(group => {
    shares: List<F64?> = [none, 0.5, 4.0, 0.5 + rng.float(), 0.5 + 3.5 * rng.float()]
    Group { ..group, margin: shares[rng.below(5)].map(share => share * margin) }
  })
}

// Half the boards have no margins of the groups' own. The board's is 12.
pub fn with_any_margins(edit rng: random.Rng, groups: [Group]) -> List<Group> {
  if rng.below(2) == 0 { groups } else { with_random_margins(edit rng, groups, 12.0) }
}

// Cards in a square that's `side` across. Many are lines or points.
pub fn random_cards(edit rng: random.Rng, count: Int, side: F64) -> List<Rect> {
  List.filled_by(count, _ => Rect {
    x: side * rng.float(),
    y: side * rng.float(),
    width: F64(rng.below(3)) * 40.0 * rng.float(),
    height: F64(rng.below(3)) * 30.0 * rng.float(),
  })
}

// A card, and after it frames that each hold the one before. Their paddings are often a whole
// number of spacings.
pub fn card_in_frames(edit rng: random.Rng, spacing: F64) -> List<Rect> {
  var items: List<Rect> = [rect(rng.below(9), rng.below(9), 60, 40)]
  for i in 0..1 + rng.below(3) {
    pads = List.filled_by(4, _ => spacing * [F64(rng.below(6)), 6.0 * rng.float()][rng.below(2)])
    Rect { x, y, width, height } = items[i]
    items.push(Rect {
      x: x - pads[0],
      y: y - pads[1],
      width: width + pads[0] + pads[2],
      height: height + pads[1] + pads[3],
    })
  }

  items
}

// Coordinates are in quarters, so that sides often touch each other and the grid's lines. Among the
// cards are points, lines and long walls.
pub fn random_item(edit rng: random.Rng, board_size: Int) -> Rect {
  (width, height) = match rng.below(8) {
    0 => (0, 0)
    1 => (rng.below(4 * board_size), rng.below(3))
    2 => (rng.below(3), rng.below(4 * board_size))
    else => (rng.below(48), rng.below(48))
  }

  Rect {
    x: F64(rng.below(4 * board_size) - 2 * board_size - width / 2) / 4.0,
    y: F64(rng.below(4 * board_size) - 2 * board_size - height / 2) / 4.0,
    width: F64(width) / 4.0,
    height: F64(height) / 4.0,
  }
}

pub fn random_groups(edit rng: random.Rng, item_count: Int) -> List<List<Int>> {
  List.filled_by(1 + rng.below(3), _ => List.filled_by(rng.below(7), _ => rng.below(item_count)))
}
