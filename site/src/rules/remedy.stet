// The changes that a proposal can make, and what each does to a plan.
import ./clock { Minute }
import ./plan { Plan }
import ./service { Car, Service }
import ./trip { Call }

pub type Remedy =
  | wait(number: Size, call: Call, until: Minute)
  | let_fill_in(number: Size, call: Call)
  | run_later(number: Size, minutes: Int)
  | use_car(number: Size, car: Car)
  | add_trip(Service)

pub fn Remedy.applied_to(self, plan: Plan) -> Plan? {
  claim if self is :wait(number, _, _) { (result is not none) == plan.services.has(number) }
  claim if result is some(after) { @does_just_what_it_says(plan, after) }

  match self {
    :wait(number, call, until) => plan.changing(number, it => it.with_time(call.station, until))
    :let_fill_in(number, call) => plan.changing(number, it => it.without_time(call.station))
    :run_later(number, minutes) => plan.with_shift(number, minutes)
    :use_car(number, car) => plan.with_car(number, car)
    :add_trip(service) => plan.with_new_service(service)
  }
}

spec fn Remedy.does_just_what_it_says(self, before: Plan, after: Plan) -> Bool {
  match self {
    :wait(number, call, until) => retypes(before, after, number, call.station, until)
    :let_fill_in(number, call) => retypes(before, after, number, call.station, none)
    :run_later(number, minutes) => after.differs_only_in_train(before, number)
      and after.services.get(number) == before.services.get(number)?.shifted(minutes)
    :use_car(number, car) => after.differs_only_in_train(before, number)
      and before.services.get(number) is some(was)
      and after.services.get(number) == Service { ..was, car }
    :add_trip(service) => after.adds(before, service)
  }
}

pub spec fn retypes(before: Plan, after: Plan, number: Size, station: Size, time: Minute?) -> Bool {
  after.differs_only_in_train(before, number) and every other: Size {
    after.typed_at(number, other)
      == if other == station { time } else { before.typed_at(number, other) }
  }
}
