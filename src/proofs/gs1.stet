// Why data that's valid on one label is valid with any other numbers that are as long.
part of gs1

pub proof fn stays_valid(elements: [Element], filling: Filling, sample: Filling) {
  require filling.is_alike(sample), is_valid(elements, sample)
  claim is_valid(elements, filling)
  claim content.is_alike(message_for(elements, filling), message_for(elements, sample))

  if elements.last() is some(last) {
    stays_valid(elements[..elements.size - 1], filling, sample)
    element_stays_valid(last, filling, sample)
  }
}

proof fn element_stays_valid(element: Element, filling: Filling, sample: Filling) {
  require filling.is_alike(sample), element.is_valid(sample)
  claim element.is_valid(filling)
  claim content.is_alike(element.data.says(filling), element.data.says(sample))

  content.fills_alike(element.data, filling, sample)
  if every piece in element.data.pieces { piece is not :serial(_) | :position } {
    content.is_same_without_numbers(element.data.pieces, filling, sample)
  }
}
