// Salespeople's names.
import extra/text_order

// The order of every list of people. Names that differ only in capitals or accents have the same
// key, so the name itself settles those.
pub fn in_order(names: [Text]) -> List<Text> {
  claim is_permutation(result, names)

  names.sorted_by(name => (text_order.sort_key(name), name))
}
