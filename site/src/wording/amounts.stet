// Lengths and sums of money, as the page writes them.
import ../rules/supplies { Money }

pub fn meters(centimeters: Int) -> Text { "{F64(centimeters) / 100.0} m" }

pub fn dollars(amount: Money) -> Text {
  require amount >= 0

  "${(amount.units / 100).with_commas()}.{(amount.units % 100).zero_pad(2)}"
}
