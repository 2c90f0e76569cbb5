// The budget for precautions.
import ../figures { money, read_money }
import ../precautions { total_price }
import ../store

pub view Planner() {
  live price = total_price(store.register)

  <section class="panel planner">
    <header>
      <hgroup>
        <h2>"Plan"</h2>
        <p>"The precautions that make the reserve plus their prices the lowest."</p>
      </hgroup>
      <div class="controls"><Budget/></div>
    </header>
    <div role="status">
      if store.budget is some(budget) and @price > budget {
        <p class="alert warning">
          "The precautions taken are {money(@price - budget)} over the budget."
        </p>
      }
    </div>
  </section>
}

view Budget() {
  <label for="budget">"Budget for precautions"</label>
  <div class="input">
    <input
      id="budget"
      inputmode="numeric"
      autocomplete="off"
      placeholder="No limit"
      value={store.budget.map(it => "{it}") else ""}
      on.change={choose(value)}
    />
    "k"
  </div>
}

fn choose(typed: Str) {
  budget = read_money(typed)
  if budget is none and not typed.is_blank() {
    return store.explain("Enter whole thousands, such as 40 for 40,000, or nothing for no limit.")
  }

  store.set_budget(budget)
}
