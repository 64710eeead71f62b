// Puts a large pattern among the things that can get it copied.

import rawmatch { Integer, Layout, Pattern }
import /support/shorthand { byte, byte_fields, field, in_order, side_by_side }
import /tests/helpers/layouts { any_is_one, tagged_byte }

// A pattern, with a layout that suits it.
pub data Case { layout: Layout, pattern: Pattern }

// Each of these tests the record's first byte, which no surrounding does.
pub type LargePart = many_values | long_prefix | many_choices

pub type Surrounding = beside_choice | before_tags | after_tags | under_many_tags | in_split_list

fn choices(count: Size) -> Case {
  Case {
    layout: side_by_side(List.filled(count, byte_fields(2))),
    pattern: in_order(List.filled(count, any_is_one(2))),
  }
}

pub fn LargePart.case(self) -> Case {
  match self {
    :many_values => Case {
      layout: :integer(Integer { size: 4 }),
      pattern: :one_of(List.filled_by(4000, i => :equals(7 * i))),
    }
    :long_prefix => Case { layout: :bytes(4000), pattern: :starts_with(List.filled(4000, u8(7))) }
    :many_choices => choices(250)
  }
}

pub fn Case.surrounded(self, surrounding: Surrounding) -> Case {
  own = List.filled(1, field("f0", @pattern))
  handlers = List.filled_by(12, i => field("f1", :alternative("a{i}", :equals(i))))
  (beside, options): (Layout, List<Pattern>) = match surrounding {
    :beside_choice => (byte_fields(8), [in_order([@pattern, any_is_one(8)])])
    :before_tags => (tagged_byte(12), own + handlers)
    :after_tags => (tagged_byte(12), handlers + own)
    :under_many_tags => {
      any_tag: Pattern = :one_of(List.filled_by(12, i => :alternative("a{i}", :anything)))
      (tagged_byte(12), handlers + [in_order([@pattern, any_tag])])
    }
    :in_split_list => {
      slow = choices(7)
      rivals = List.filled_by(12, i => field("f1", in_order([:equals(i), slow.pattern])))
      (side_by_side([byte, slow.layout]), own + rivals)
    }
  }

  Case { layout: side_by_side([@layout, beside]), pattern: :one_of(options) }
}
