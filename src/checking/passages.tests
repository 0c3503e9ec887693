import ./sample

test "steps and asides are read down the page" {
  checked = sample.audit_of("a\n\nb\n1. c\n2. d\n\ne\n\nf\n2.1 G\n\nh")
  read_out = in_order(checked).map(passage => match passage {
    :step(step) => "step {step.number}"
    :aside(aside) => "line {aside.line}"
  })

  expect read_out.join(", ") == "line 1, line 3, step 1, step 2, line 7, line 9, step 2.1, line 12"
}
