import ./fixtures { waves }
import ./masters_ink

test "a line that ends on the last cut still runs right through, however it's enlarged" {
  source = masters_ink.study(waves())
  slip = Slip { span: Span { from: 40, to: Size(each(45..60)) }, reach: 10.0, oddness: 1.0 }
  (larger, _) = enlarged(source, [slip], Zeal(each(0..=40)))
  expect source.running_count() == 1 and larger.running_count() == 1
}
