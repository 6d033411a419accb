import ./listings { sample_build, settled }

test "a selection covers whole names, however they're spelled" {
  selection = settled([each("out", "./out/", "lib/../out", "../app/out")], sample_build())
  expect selection.has("app/out") and selection.has("app/out/a")
  expect not selection.has("app/output") and not selection.has("app")
  expect settled(["lib/../../../out"], sample_build()) fails Problem { .. }
}
