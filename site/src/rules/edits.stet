// What a button or a drag asks for. It's kept as a request, and not as the plan that it gives, so
// that it can follow a time that's still being typed.
import ./both_days { BothDays }
import ./card { cards_of }
import ./days { DayKind, Days }
import ./line { Line }
import ./plan { Plan }
import ./proposal { Remedy, proposals_for }
import ./service { Car }
import ./waits
import ./words

pub type Edit =
  | shift(number: Size, minutes: Int)
  | use_car(number: Size, car: Car)
  | start_at(number: Size, station: Size)
  | end_at(number: Size, station: Size)
  | add_return(number: Size)
  | delete(number: Size)
  | set_days(number: Size, days: Days)
  | split(number: Size)
  | take_proposal(card_title: Text, remedy: Remedy)
  | add_waits

// Returns none if it can't be made to this plan, with this day shown.
pub fn Edit.applied_to(self, both: BothDays, shown: DayKind) -> Plan? {
  (plan, day) = (both.plan(), both.on(shown))
  match self {
    :shift(number, minutes) => plan.with_shift(number, minutes)
    :use_car(number, car) => plan.with_car(number, car)
    :start_at(number, station) => {
      call = try day.trip(number)?.call_at(station)
      plan.changing(number, it => it.starting_at(station, call.time))
    }
    :end_at(number, station) => plan.changing(number, it => it.ending_at(station))
    :add_return(number) => day.with_return_of(try day.trip(number))
    :delete(number) => plan.without_service(number)
    :set_days(number, days) => plan.with_days(number, days)
    :split(number) => plan.with_split(number)
    :take_proposal(card_title, remedy) => {
      cards = cards_of(both).filter(card => card.title == card_title)
      proposals = cards.flat_map(card => proposals_for(both, card))
      proposals.first_where(it => is_same_button(plan.line, it.remedy, remedy))?.plan
    }
    :add_waits => waits.add_all(both).plan()
  }
}

// A proposal is the same for as long as it reads the same. But an added trip's words don't give its
// car or its days.
fn is_same_button(line: Line, one: Remedy, other: Remedy) -> Bool {
  if one is :add_trip(_) { return one == other }
  words.remedy(line, one) == words.remedy(line, other)
}
