// This lists the saved plan's problems on both days, so its cards stay put during a preview or a
// switch.
import icons { Icon }
import ../rules/both_days { BothDays }
import ../rules/card { Card, cards_of }
import ../rules/days { DayKind }
import ../rules/entry { Cell }
import ../rules/impact { Impact }
import ../rules/plan { Plan }
import ../rules/proposal { Proposal, proposals_for }
import ../rules/request { Choice, Request }
import ../rules/waits
import ../rules/words
import ../state/playback
import ../state/preview
import ../state/screen
import ../state/timetable
import ../state/trial
import ../state/typing
import ./edit_button { EditButton }

pub view Problems() {
  live cards = cards_of(timetable.as_saved)
  live proposals = @cards.map(card => proposals_for(timetable.as_saved, card))
  live can_add_waits = waits.has_routine(@proposals, timetable.plan)

  <section class="panel" aria-label="Problems" tabindex="-1">
    <header>
      <h2>"Problems"</h2>
      if not @cards.is_empty() {
        <span class="badge danger">"{@cards.size} to solve"</span>
      }
      if @cards.any(card => card.is_conflict()) {
        <EditButton class="small add" request={:add_waits} is_possible={@can_add_waits}>
          "Add the waits"
        </EditButton>
      }
    </header>
    if @cards.is_empty() {
      <div class="all-clear">
        <h3><Icon name={icons.circle_check}/>"All clear"</h3>
        <p>"No two trains share a section, each has its car, and every time can be kept."</p>
      </div>
    }
    <div class="problems">
      for i, card in @cards key i { <ProblemCard card={card} proposals={@proposals[i]}/> }
    </div>
  </section>
}

view ProblemCard(card: Card, proposals: [Proposal]) {
  (kind, problem) = card.nearest(timetable.day_shown)
  cell = problem.cell(timetable.as_saved.on(kind))
  only_day = card.days().only_day()

  <article class="problem">
    <h3><Icon name={icons.triangle_alert}/>{card.title}</h3>
    if only_day is some(day) { <span class="days">{day.label}</span> }
    if cell is not none or only_day is not none {
      <button class="link show" on.click={show(kind, cell, problem.time())}>"Show"</button>
    }
    <p>{card.detail}</p>
    // With this key, a button that's half pressed can't turn into a different proposal.
    for proposal in proposals key words.remedy(timetable.plan.line, proposal.remedy) {
      <ProposalButton proposal={proposal} card_title={card.title}/>
    }
    if proposals.is_empty() { <p>{words.no_remedy(timetable.plan, problem)}</p> }
  </article>
}

// If the problem isn't about a train, there's only its day to show.
fn show(kind: DayKind, cell: Cell?, time: Int) {
  typing.switch_to(kind)
  typing.go_to(cell else return)
  playback.set(time)
}

// While a time is being typed, it says what that and the proposal would do together. That's slow to
// work out, so it waits to be pointed at, if there's anything to point with.
view ProposalButton(proposal: Proposal, card_title: Str) {
  live request = Request.take_proposal(Choice { card_title, remedy: proposal.remedy })
  live follows_typing =
    typing.reading is :accepted(_) and (trial.request == @request or screen.is_touch)
  live next: Plan? = if @follows_typing { preview.plan_after(@request) } else { none }
  live impact = if @follows_typing {
    Impact(timetable.as_saved, @next.map(plan => BothDays(plan)) else typing.as_typed)
  } else {
    proposal.impact
  }

  // If it then shrank from under the pointer, it would flicker.
  var usual_height = 0.0

  <EditButton
    class="plain proposal"
    request={@request}
    style.min-height="{if @follows_typing { @usual_height } else { 0.0 }}px"
    on.pointerenter={@usual_height = event.height}
  >
    <strong>{words.remedy(timetable.plan.line, proposal.remedy)}</strong>
    if @follows_typing and @next is none {
      <small class="muted">"Only keeps your time, which takes this away"</small>
    }
    if @impact.lost.is_empty() { <small class="good">"Loses no connections"</small> }
    for lost in @impact.lost { <small>{words.affected("Loses", lost)}</small> }
    for gained in @impact.gained {
      <small class="good">{words.affected("Restores", gained)}</small>
    }
    for i, raised in @impact.raised key i { <small>"Then {words.title_with_day(raised)}"</small> }
  </EditButton>
}
