// The lecturer's limits, and when to raise a flag. Both apply to the whole class.
import widgets/toasts
import ../rules/setting { Setting }
import ../store

// Up to this width the settings are above the team and not beside it, so they start folded.
const narrow_pixels = 832

pub view Settings() {
  var has_room = Window.size().0 > narrow_pixels

  <div class="settings">
    <details open={@has_room}>
      <summary class="eyebrow">"Your limits"</summary>
      <Dial setting={:weight}/>
      <Dial setting={:max_gain}/>
      <Dial setting={:max_loss}/>
      <label class="switch">
        <input
          type="checkbox"
          role="switch"
          checked={store.course.policy.counts_self}
          on.change={store.count_self_ratings(checked)}
        />
        "Count self-ratings"
      </label>
      <label class="switch">
        <input
          type="checkbox"
          role="switch"
          checked={store.course.policy.has_whole_marks}
          on.change={store.give_whole_marks(checked)}
        />
        "Whole marks"
      </label>
    </details>
    <details>
      <summary class="eyebrow">"When to flag"</summary>
      <Dial setting={:pair_gap}/>
      <Dial setting={:swing}/>
    </details>
  </div>
}

// A number that can be slid or typed.
view Dial(setting: Setting) {
  live amount = setting.amount_in(store.course)

  fn enter(text: Str) {
    if text.trim().to_int() is some(number) and setting.allows(number) {
      return store.set(setting, number)
    }

    toasts.show("That has to be a whole number from {setting.least} to 100.", kind: :error)
  }

  <div class="setting">
    <span class="words">{setting.label}</span>
    <input
      type="range"
      aria-label="{setting.label}, slider"
      min={setting.least}
      max="100"
      value={@amount}
      on.input={store.set(setting, value)}
    />
    <input
      class="amount"
      inputmode="numeric"
      aria-label={setting.label}
      value="{@amount}"
      on.change={enter(value)}
    />
    <span class="unit">{setting.unit}</span>
  </div>
}
