import plant { Source, Verbs }
import steps

fn doubts_in(text: Str) -> List<Doubt> {
  verbs = Verbs { isolate: ["lock out"], verify: ["verify"], work: ["remove"] }
  sources = [Source { name: "air", phrases: ["air"] }, Source { name: "ram", phrases: ["ram"] }]
  find(audit.run(steps.parse(text), verbs, sources))
}

test "a plain procedure has no doubts" {
  expect doubts_in("Press\n1. Lock out air and ram\n2. Verify air and ram\n3. Remove it") == []
}

expect doubts_in("1. Lock out air\n2. Take the guard off") == [:no_work_step]
