// The labels on a shipment's cartons, and which carton has each.

must only panic explicitly

pub type Labels {
  pub readonly all: List<Text> = [],  // In the cartons' order.
  positions: Map<Text, Size> = Map(),
}

// The labels of a list that has none of its own, which are the positions in decimal.
pub fn Labels.numbered(count: Size) -> Labels {
  var labels = Labels {}
  for position in 0..count { labels.add("{position}") }
  labels
}

pub fn Labels.position_of(self, label: Str) -> Size? { @positions.get(label) }

// Labels the next carton.
fn Labels.add(edit self, take label: Text) {
  @positions[label] = @all.size
  @all.push(label)
}
