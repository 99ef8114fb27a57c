// The options of a list of heads, grouped by family.
import ../rules/catalog { Family, Head }
import ./words

pub view HeadOptions(heads: [Head]) {
  for family in Family.all if heads.any(head => head.stamp.family == family) {
    <optgroup label={family.plural}>
      for head in heads if head.stamp.family == family {
        <option value={head.name}>{words.head(head)}</option>
      }
    </optgroup>
  }
}
