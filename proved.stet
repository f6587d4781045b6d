// A function that takes a sort order is only proved for the orders that something passes to it.

import ./bookindex { Builder, Index, SortKey }

// A table can stand for any order, since an index has only so many headings.
pub fn build_in_any_order(builder: Builder, keys: Map<Text, SortKey>) -> Index {
  builder.build(heading => keys.get(heading) else SortKey { letter: "", key: "" })
}
