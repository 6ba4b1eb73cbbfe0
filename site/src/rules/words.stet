// The names and sentences that the page uses.
import ./entry { Column }

// The D is for diesel railcar, as in any Japanese train number.
pub fn train(number: Size) -> Text { "{number}D" }

pub fn column(heading: Column) -> Text {
  match heading {
    :train(number) => train(number)
    :blank(direction) => "New {direction.name} train"
  }
}
