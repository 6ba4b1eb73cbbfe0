// This lists the saved plan's problems, so it holds still while a proposal is previewed.
import icons { Icon }
import ../rules/entry { Cell }
import ../rules/problem { Problem, problems_of }
import ../rules/proposal { Proposal, proposals_for }
import ../rules/words
import ../state/playback
import ../state/timetable
import ../state/typing
import ./edit_button { EditButton }

pub view Problems() {
  live problems = problems_of(timetable.today)

  <section class="panel" aria-label="Problems" tabindex="-1">
    <header>
      <h2>"Problems"</h2>
      if not @problems.is_empty() {
        <span class="badge danger">"{@problems.size} to solve"</span>
      }
    </header>
    if @problems.is_empty() {
      <div class="all-clear">
        <h3><Icon name={icons.circle_check}/>"All clear"</h3>
        <p>"No two trains share a section, each has its car, and every time can be kept."</p>
      </div>
    }
    <div class="problems">
      for i, problem in @problems key i { <ProblemCard problem={problem}/> }
    </div>
  </section>
}

view ProblemCard(problem: Problem) {
  live proposals = proposals_for(timetable.today, problem)

  <article class="problem">
    <h3>
      <Icon name={icons.triangle_alert}/>{words.problem_title(timetable.today.plan.line, problem)}
    </h3>
    if problem.cell(timetable.today) is some(cell) {
      <button class="link show" on.click={show(cell, problem.time())}>"Show"</button>
    }
    <p>{words.problem_detail(timetable.today.plan, problem)}</p>
    // With this key, a button that's half pressed can't turn into a different proposal.
    for proposal in @proposals key words.remedy(timetable.today.plan.line, proposal.remedy) {
      <ProposalButton proposal={proposal}/>
    }
    if @proposals.is_empty() { <p>{words.no_remedy(timetable.today.plan, problem)}</p> }
  </article>
}

fn show(cell: Cell, time: Int) {
  typing.go_to(cell)
  playback.set(time)
}

view ProposalButton(proposal: Proposal) {
  live line = timetable.today.plan.line

  <EditButton class="plain proposal" next={proposal.plan}>
    <strong>{words.remedy(@line, proposal.remedy)}</strong>
    if proposal.impact.lost.is_empty() { <small class="good">"Loses no connections"</small> }
    for lost in proposal.impact.lost { <small>"Loses: {lost.connection.name}"</small> }
    for gained in proposal.impact.gained {
      <small class="good">"Restores: {gained.connection.name}"</small>
    }
    for i, raised in proposal.impact.raised key i {
      <small>"Then {words.problem_title(@line, raised)}"</small>
    }
  </EditButton>
}
