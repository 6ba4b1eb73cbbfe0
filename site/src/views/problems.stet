// This lists the saved plan's problems on both days, so it holds still during a preview or a
// switch.
import icons { Icon }
import ../rules/card { Card, cards_of }
import ../rules/days { DayKind }
import ../rules/entry { Cell }
import ../rules/plan { Plan }
import ../rules/proposal { Proposal, proposals_for }
import ../rules/waits
import ../rules/words
import ../state/playback
import ../state/timetable
import ../state/typing
import ./edit_button { EditButton, LazyEditButton }

pub view Problems() {
  live cards = cards_of(timetable.both)
  live proposals = @cards.map(card => proposals_for(timetable.both, card))
  live can_add_waits = waits.has_routine(@proposals, timetable.both.plan())

  <section class="panel" aria-label="Problems" tabindex="-1">
    <header>
      <h2>"Problems"</h2>
      if not @cards.is_empty() {
        <span class="badge danger">"{@cards.size} to solve"</span>
      }
      if @cards.any(card => card.is_conflict()) { <AddWaits is_possible={@can_add_waits}/> }
    </header>
    if @cards.is_empty() {
      <div class="all-clear">
        <h3><Icon name={icons.circle_check}/>"All clear"</h3>
        <p>"No two trains share a section, each has its car, and every time can be kept."</p>
      </div>
    }
    <div class="problems">
      for i, card in @cards key i { <ProblemCard card={card} proposals={@proposals[i]}/> }
    </div>
  </section>
}

// The whole result isn't worked out until the button is used, so that it doesn't slow other edits.
view AddWaits(is_possible: Bool) {
  live next: Plan? = if is_possible { waits.add_all(timetable.both).plan() } else { none }

  <LazyEditButton class="small add" disabled={not is_possible} next={() => @next}>
    "Add the waits"
  </LazyEditButton>
}

view ProblemCard(card: Card, proposals: [Proposal]) {
  (kind, problem) = card.nearest(timetable.day_shown)
  cell = problem.cell(timetable.both.on(kind))
  only_day = card.days().only_day()

  <article class="problem">
    <h3><Icon name={icons.triangle_alert}/>{card.title}</h3>
    if only_day is some(day) { <span class="days">{day.label}</span> }
    if cell is not none or only_day is not none {
      <button class="link show" on.click={show(kind, cell, problem.time())}>"Show"</button>
    }
    <p>{card.detail}</p>
    // With this key, a button that's half pressed can't turn into a different proposal.
    for proposal in proposals key words.remedy(timetable.both.plan().line, proposal.remedy) {
      <ProposalButton proposal={proposal}/>
    }
    if proposals.is_empty() { <p>{words.no_remedy(timetable.both.plan(), problem)}</p> }
  </article>
}

// If the problem isn't about a train, there's only its day to show.
fn show(kind: DayKind, cell: Cell?, time: Int) {
  typing.switch_to(kind)
  typing.go_to(cell else return)
  playback.set(time)
}

view ProposalButton(proposal: Proposal) {
  <EditButton class="plain proposal" next={proposal.plan}>
    <strong>{words.remedy(timetable.both.plan().line, proposal.remedy)}</strong>
    if proposal.report.lost.is_empty() { <small class="good">"Loses no connections"</small> }
    for lost in proposal.report.lost { <small>{words.effect("Loses", lost)}</small> }
    for gained in proposal.report.gained {
      <small class="good">{words.effect("Restores", gained)}</small>
    }
    for i, raised in proposal.report.raised key i {
      <small>"Then {words.title_with_day(raised)}"</small>
    }
  </EditButton>
}
