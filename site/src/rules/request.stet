// What a button or a drag asks for. It's kept as a request, and not as the plan that it gives, so
// that it can follow a time that's still being typed.
import ./both_days { BothDays }
import ./card { cards_of }
import ./edits { Edit }
import ./line { Line }
import ./plan { Plan }
import ./proposal { Proposal, proposals_for }
import ./remedy { Remedy }
import ./waits
import ./words

// This is a proposal as the scheduler sees it, on its card.
pub data Choice { card_title: Text, remedy: Remedy }

pub type Request = edit_train(Edit) | take_proposal(Choice) | add_waits

// Returns none if it can't be met in this timetable.
pub fn Request.applied_to(self, both: BothDays) -> Plan? {
  match self {
    :edit_train(change) => change.applied_to(both.plan())
    :take_proposal(choice) => choice.find_in(both)?.plan
    :add_waits => waits.add_all(both).plan()
  }
}

// A time that's being typed may have changed the problem, or solved it, since the card was drawn.
// So the proposal stands only if a card with that title would still offer it in the same words.
fn Choice.find_in(self, both: BothDays) -> Proposal? {
  cards = cards_of(both).filter(card => card.title == @card_title)
  proposals = cards.flat_map(card => proposals_for(both, card))
  proposals.first_where(it => is_same_remedy(both.plan().line, it.remedy, @remedy))
}

// An added trip's words don't give its car or its days, so all of it has to match.
fn is_same_remedy(line: Line, one: Remedy, other: Remedy) -> Bool {
  if one is :add_trip(_) { return one == other }
  words.remedy(line, one) == words.remedy(line, other)
}
