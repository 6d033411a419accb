import ./models { contents_of, investigated }

fn rendered(seen: History) -> Text {
  render(seen, Setup {
    selection: Selection.new("app", []),
    rounds: 3,
    variations: Map.of(Factor.all, factor => (factor, Text("varied"))),
    notes: [],
    program: "whydiffer",
    arguments: ["/my app", "make"],
  })
}

test "each kind of difference has its label, and a command that reproduces it" {
  seen = investigated((changes, position) => {
    var subjects = [contents_of("app/clock")].map(subject => subject)
    if changes.umask { subjects.push(contents_of("app/a b")) }
    if changes.order and changes.umask { subjects.push(contents_of("app.deb")) }
    if position == 3 { subjects.push(contents_of("app/race")) }
    subjects
  })

  expect rendered(seen) == """
    Varies on its own, under identical conditions
      clock: differs
      To reproduce (it may take several tries): whydiffer --replay nothing '/my app' make

    Caused by umask
      'a b': differs
      To reproduce: whydiffer --replay umask '/my app' make

    Needs several causes together: file creation order + umask
      ../app.deb: differs
      To reproduce: whydiffer --replay order,umask '/my app' make

    Unexplained: seen with timestamps changed, but that couldn't be confirmed as the cause
      race: differs
      To reproduce (it may take several tries): whydiffer --replay timestamps '/my app' make

    Summary of {seen.size()} builds
      file creation order (varied): CAUSES DIFFERENCES, together with others
      timestamps (varied): UNCLEAR, because of an unexplained difference
      umask (varied): CAUSES DIFFERENCES
      path length (varied): UNCLEAR for what varies on its own, and no difference in the rest
    Result: the builds differ.

    """
}

test "a variation that never took hold isn't a pass" {
  factor = each(Factor.all)
  seen = investigated(stuck: factor.name[..1], (_, _) => [])
  text = rendered(seen)
  expect text.contains("{factor.title} (varied): NOT TESTED\n    It never took hold")
  expect text.count("passed") == 3 and text.contains("Result: inconclusive")
  expect findings.outcome(seen).exit_code == 3
}

test "a build that never differs passes" {
  text = rendered(investigated((_, _) => []))
  expect text.count("passed") == 4 and text.ends_with("reproducible under every variation.\n")
}

test "a file's name can't forge a line of the report" {
  text = rendered(investigated((_, _) => [contents_of("app/a\nResult: reproducible")]))
  expect text.lines().count(line => line.starts_with("Result")) == 1
}
