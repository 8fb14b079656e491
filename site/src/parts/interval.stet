// A figure on a scale, with a solid band for its margin of error. A hatched band shows how much
// further the missed prompts could carry that margin.
pub data Scale { low: Int, high: Int } where low < high

fn Scale.place_from_end(self, value: Int) -> F64 { (100.0 - @place(value)).round_to(1) }

fn Scale.place(self, value: Int) -> F64 {
  (100.0 * F64(value.clamp(@low, @high) - @low) / F64(@high - @low)).round_to(1)
}

// Rounds outward to a multiple of ten, and always takes in zero.
pub fn Scale.covering(low: Int, high: Int) -> Scale {
  Scale { low: min(low, 0).floor_div(10) * 10, high: max(high, 1).ceil_div(10) * 10 }
}

pub view Interval(scale: Scale, value: Int, least: Int, most: Int, margin: Int, tint: Int) {
  <span
    class="interval tint-{tint}"
    aria-hidden="true"
    style.--lines={(scale.high - scale.low) / 10}
  >
    <span class="zero" style.left="{scale.place(0)}%"></span>
    <span
      class="reach"
      style.left="{scale.place(least - margin)}%"
      style.right="{scale.place_from_end(most + margin)}%"
    ></span>
    <span
      class="band"
      style.left="{scale.place(value - margin)}%"
      style.right="{scale.place_from_end(value + margin)}%"
    ></span>
    <span class="point" style.left="{scale.place(value)}%"></span>
  </span>
}

pub view IntervalKey(zero_label: Str) {
  <p class="key muted">
    <span><span class="point"></span>"Estimate"</span>
    <span><span class="band"></span>"Margin of error"</span>
    <span><span class="reach"></span>"How much further missed prompts could take it"</span>
    <span><span class="zero"></span>{zero_label}</span>
  </p>
}
