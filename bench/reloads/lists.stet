// Lists that are easy to judge, though a careless report could take minutes over them.

import rawmatch { Alternative, Arm, Integer, Layout, Part, Pattern, Selected, Union }
import /bench/dispatcher/traffic { Rules, big }
import /bench/stress/lists { rules }

fn selected_by_kind(take arms: List<Arm>) -> Layout { :selected(Selected { tag: ["kind"], arms }) }

// The only case tests the kind, some sets of even ids, and then a body that needs a kind of 2.
pub fn sets_before_body(take kind: Pattern, set_count: Size, id_size: Size, ids: Size) -> Rules {
  var parts: List<Part> = [Part("kind", big(1))], wanted: List<(Text, Pattern)> = [("kind", kind)]
  for i in 0..set_count {
    parts.push(Part("id{i}", big(id_size)))
    wanted.push(("id{i}", :one_of(List.filled_by(ids, n => :equals(2 * n)))))
  }

  parts.push(Part("body", selected_by_kind([Arm("ping", 1), Arm("data", 2, big(1))])))
  wanted.push(("body", :alternative("data", :anything)))
  rules(:sequence(parts), [:fields(wanted)])
}

// Nine fixed unions come before two selected ones, and no kind is listed by both of those.
pub fn request_or_reply(take cases: List<Pattern>) -> Rules {
  alternatives =
    List.filled_by(10, i => Alternative { name: "a{i}", tag: i, offset: 2, layout: big(2) })
  union = Union { size: 4, tag: Integer { size: 2, order: :big }, alternatives }
  var parts: List<Part> = [Part("kind", big(1))]
  for i in 0..9 { parts.push(Part("u{i}", :union(union))) }
  parts.push(Part("request", selected_by_kind([Arm("request", 1, big(2))])))
  parts.push(Part("reply", selected_by_kind([Arm("reply", 2, big(2))])))
  rules(:sequence(parts), cases)
}
