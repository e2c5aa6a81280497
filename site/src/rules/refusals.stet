// What she's told when a field won't take her entry.
import ./bench { Bench }
import ./dials { Dial, Refusal }
import ./parts
import ./typing { Entry, Unit }
import ./units { cm, tenths }

// A field, and the numbers that it takes, in tenths of its unit.
pub data Field { title: Text, unit: Unit, low: Int, high: Int }

pub fn Field.for_dial(dial: Dial, bench: Bench) -> Field {
  (low, high) = dial.limits(bench)
  Field { title: dials.title(dial), unit: dial.unit(), low, high }
}

// For an entry that isn't one of the field's numbers.
pub fn Field.explain_entry(self, entry: Entry) -> Text {
  match entry {
    :not_plain => "{@title} takes a plain number, such as 7.5."
    :too_fine(_) => "{@title} goes in steps of 0.1."
    :tenths(_) | :too_large | :blank => @explain_range()
  }
}

// For a number that the field's dial can't be set to.
pub fn Field.explain_refusal(self, refusal: Refusal) -> Text {
  match refusal {
    :outside(_, _) => @explain_range()
    :occupied => "Something else is already standing there."
    :too_strong => "A focal point has to be at least {cm(parts.shortest_focal)} from its lens."
    :missing => "That part is no longer on the bench."
  }
}

fn Field.explain_range(self) -> Text {
  "{@title} has to be from {tenths(@low)} to {tenths(@high)} {@unit.label}."
}
