// The lecturer's limits, and when to raise a flag. Both apply to the whole class.
import widgets/toasts
import ../rules/marks { Policy }
import ../rules/review { Sensitivity }
import ../store

pub view Settings() {
  var has_room = Window.size().0 > 832
  live policy = store.course.policy
  live sensitivity = store.course.sensitivity

  <div class="settings">
    <details open={@has_room}>
      <summary class="eyebrow">"Your limits"</summary>
      <Setting
        label="Part of the mark that follows ratings"
        unit="%"
        amount={@policy.weight}
        on.set={store.set_policy(Policy { ..@policy, weight: value })}
      />
      <Setting
        label="Most that anyone can gain"
        unit="marks"
        amount={@policy.max_gain}
        on.set={store.set_policy(Policy { ..@policy, max_gain: value })}
      />
      <Setting
        label="Most that anyone can lose"
        unit="marks"
        amount={@policy.max_loss}
        on.set={store.set_policy(Policy { ..@policy, max_loss: value })}
      />
      <label class="switch">
        <input
          type="checkbox"
          role="switch"
          checked={@policy.counts_self}
          on.change={store.set_policy(Policy { ..@policy, counts_self: checked })}
        />
        "Count self-ratings"
      </label>
    </details>
    <details>
      <summary class="eyebrow">"When to flag"</summary>
      <Setting
        label="A pair’s lead over every other rater"
        unit="%"
        least={1}
        amount={@sensitivity.pair_gap}
        on.set={store.set_sensitivity(Sensitivity { ..@sensitivity, pair_gap: value })}
      />
      <Setting
        label="One rater moves a mark by"
        unit="marks"
        least={1}
        amount={@sensitivity.swing}
        on.set={store.set_sensitivity(Sensitivity { ..@sensitivity, swing: value })}
      />
    </details>
  </div>
}

// A whole number up to 100, which can be slid or typed.
view Setting(label: Str, unit: Str, amount: Int, least: Int = 0, on.set: Int) {
  fn enter(text: Str) {
    if text.trim().to_int() is some(number) and least <= number <= 100 { return on.set(number) }
    toasts.show("That has to be a whole number from {least} to 100.", kind: :error)
  }

  <div class="setting">
    <span class="words">{label}</span>
    <input
      type="range"
      aria-label="{label}, slider"
      min={least}
      max="100"
      value={amount}
      on.input={on.set(value)}
    />
    <input
      class="amount"
      inputmode="numeric"
      aria-label={label}
      value="{amount}"
      on.change={enter(value)}
    />
    <span class="unit">{unit}</span>
  </div>
}
