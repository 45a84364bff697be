// Anyone can be withdrawn at any point, so this lists those who have no attempt to come as well.
import ./desk

pub view Withdrawals() {
  <h3>"Withdrawals"</h3>
  <ul class="withdrawals">
    for lifter, name in desk.plan.names() key lifter {
      <li>
        <span>{name}</span>
        if desk.plan.is_withdrawn(lifter) {
          <span class="badge warning">"withdrawn"</span>
          <button class="small" aria-label="Reinstate {name}" on.click={desk.reinstate(lifter)}>
            "Reinstate"
          </button>
        } else if desk.plan.may_withdraw(lifter) {
          <button class="small" aria-label="Withdraw {name}" on.click={desk.withdraw(lifter)}>
            "Withdraw"
          </button>
        } else {
          <small class="muted">"The last lifter left can’t be withdrawn."</small>
        }
      </li>
    }
  </ul>
}
