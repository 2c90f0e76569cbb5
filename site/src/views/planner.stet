// The budget for precautions, and the search for the best plan within it.
import widgets/toasts
import ../choices { is_open, passed_over }
import ../figures { money, percent, read_money }
import ../plan { Plan }
import ../planning { Progress }
import ../precautions { total_price }
import ../risk { Risk }
import ../search { max_for_best }
import ../store
import ./proposal { Proposal }

pub view Planner() {
  live price = total_price(store.register)

  <section class="panel planner">
    <header>
      <hgroup>
        <h2>"Plan"</h2>
        <p>"The precautions that make the reserve plus their prices the lowest."</p>
      </hgroup>
      <div class="controls">
        <Budget/>
        <button id="find-plan" on.click={planning.find_plan()}>"Find a plan"</button>
      </div>
    </header>
    <div role="status">
      if store.budget is some(budget) and @price > budget {
        <p class="alert warning">
          "The precautions taken are {money(@price - budget)} over the budget."
        </p>
      }
      <Answer/>
      if planning.stage is :found(_) | :over_budget(_) { <PassedOver/> }
    </div>
    if planning.stage is :searching(progress) { <Searching progress={progress}/> }
    if planning.stage is :found(plan) { <Proposal plan={plan} on.take={take_plan(plan)}/> }
  </section>
}

view Answer() {
  text = match planning.stage {
    :idle => return
    :searching(_) => "Searching…"
    :found(plan) => verdict_on(plan)
    :over_budget(excess) =>
      "There's no plan, since the precautions that must stay are {money(excess)} over the budget."
    :cancelled => "The search was cancelled."
    :withdrawn => "The register, confidence, rounding or budget has changed, so find a plan again."
  }

  <p class="answer">{text}</p>
}

fn verdict_on(plan: Plan) -> Text {
  open = plan.terms.register.risks.count(it => is_open(it))
  if open == 0 {
    return "There's nothing to change, since no precaution is open. That takes a price, no Decided mark, and a risk with a chance and a cost."
  }

  within = if plan.terms.budget is some(budget) { " within {money(budget)}" } else { "" }
  terms = "at {percent(plan.terms.confidence)} confidence{within}"
  caveat = "A better one may exist, since {open} precautions are open and only {max_for_best} can be tried in every way."
  match (plan.changes().is_empty(), plan.is_best) {
    (false, true) => "This is the best plan {terms}."
    (true, true) => "There's nothing to change. Your choice is the best {terms}."
    (false, false) => "This plan has the lowest sum found {terms}. {caveat}"
    (true, false) => "There's nothing to change. No lower sum was found {terms}. {caveat}"
  }
}

view PassedOver() {
  names = passed_over(store.register).map(it => name_of(it))

  if not names.is_empty() {
    <p class="alert warning">
      "Passed over, for want of a price or of the risk's chance or cost: {names.join(", ")}."
    </p>
  }
}

fn name_of(risk: Risk) -> Text {
  name = risk.precaution.name
  if name.is_empty() { "the precaution against {risk.title()}" } else { "“{name}”" }
}

view Searching(progress: Progress?) {
  <div class="searching">
    <progress aria-label="Search" value={progress?.tried} max={progress?.count}></progress>
    <button
      class="small"
      on.click={
        planning.cancel()
        Window.focus("find-plan")
      }
    >
      "Cancel"
    </button>
    if progress is some(so_far) {
      <span class="muted">
        if so_far.round is some(round) { "Round {round}: " }
        "{so_far.tried.with_commas()} of {so_far.count.with_commas()} choices tried. "
        "The lowest sum so far is {money(so_far.lowest_sum)}."
      </span>
    }
  </div>
}

// The button goes with the plan, and Control+Z needs the focus to be somewhere.
fn take_plan(plan: Plan) {
  if planning.take_plan(plan) { toasts.show("Took the plan. Undo brings back your choice.") }
  Window.focus("find-plan")
}

view Budget() {
  <label for="budget">"Budget for precautions"</label>
  <div class="input">
    <input
      id="budget"
      inputmode="numeric"
      autocomplete="off"
      placeholder="No limit"
      value={store.budget.map(it => "{it}") else ""}
      on.change={choose(value)}
    />
    "k"
  </div>
}

fn choose(typed: Str) {
  budget = read_money(typed)
  if budget is none and not typed.is_blank() {
    return store.explain("Enter whole thousands, such as 40 for 40,000, or nothing for no limit.")
  }

  store.set_budget(budget)
}
