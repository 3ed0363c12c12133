import ./helpers { batch_with_child, child, outcome_of, settles, still, stored, three_batches }
import ./ledger { Ledger }
import ./report { build }
import ./roles { Roles }

test "the whole report" {
  expect render(outcome_of(build(three_batches(), 5s, true)), :by_batch) == """
    Factor: 2.34, or 2.17 net of canceled writes.
    2,807 bytes went toward storage for 1,200 useful bytes, in 3 batches.

    Batch            Work        Role          Useful  Write calls  To storage  Canceled  Factor   Net
    1 load                                      1,000        2,007       2,007         0    2.01  2.01
                     foreground  main                        2,000       2,000         0    2.00  2.00
                     unknown     (unassigned)                    7           7         0    0.01  0.01
    2 update                                      100            0           0         0    0.00  0.00  + shared
    3 delete                                      100            0           0         0    0.00  0.00  + shared
    shared by 2-3                                 200          700         800       200    4.00  3.00
                     cleanup     gc                            700         800       200    4.00  3.00
    outside batches                                             50          50         0
                     outside     main                           50          50         0
    process total                                            2,757       2,857       200

    Work           Role          Write calls  To storage  Canceled  Factor   Net
    foreground     main                2,000       2,000         0    1.67  1.67
    cleanup        gc                    700         800       200    0.67  0.50
    unknown        (unassigned)            7           7         0    0.01  0.01
    outside        main                   50          50         0
    process total                      2,757       2,857       200

    Thread         Name  Role  Write calls  To storage  Canceled
    1              main  main        2,050       2,050         0
    2              gc-1  gc            700         800       200
    unassigned                           7           7         0
    process total                    2,757       2,857       200

    """
}

fn table_by_name(take ledger: Ledger) -> Text {
  render(outcome_of(build(ledger, 5s, true)), :by_name).split_text("\n\n")[1]
}

test "by name, batches and the cleanup that they share make one entry" {
  expect table_by_name(three_batches(last_name: "update")) == """
    Batch               Work        Role          Useful  Write calls  To storage  Canceled  Factor   Net
    load (1 batch)                                 1,000        2,007       2,007         0    2.01  2.01
                        foreground  main                        2,000       2,000         0    2.00  2.00
                        unknown     (unassigned)                    7           7         0    0.01  0.01
    update (2 batches)                               200          700         800       200    4.00  3.00
                        cleanup     gc                            700         800       200    4.00  3.00
    outside batches                                                50          50         0
                        outside     main                           50          50         0
    process total                                               2,757       2,857       200
    """
}

test "by name, cleanup that several names share has its own row, after the entries" {
  var ledger = three_batches()
  _ = settles(edit ledger.timeline, 5s)
  ledger.timeline.begin("load")
  expect table_by_name(ledger) == """
    Batch             Work        Role           Useful  Write calls  To storage  Canceled       Factor   Net
    load (2 batches)                            unknown        2,007       2,007         0  unavailable
                      foreground  main                         2,000       2,000         0  unavailable
                      unknown     (unassigned)                     7           7         0  unavailable
    update (1 batch)                                100            0           0         0         0.00  0.00  + shared
    delete (1 batch)                                100            0           0         0         0.00  0.00  + shared
    shared by 2-3                                   200          700         800       200         4.00  3.00
                      cleanup     gc                             700         800       200         4.00  3.00
    outside batches                                               50          50         0
                      outside     main                            50          50         0
    process total                                              2,757       2,857       200
    """
}

test "by name, all but the first table is the same" {
  report = build(three_batches(each("update", "delete", "load")), 5s, each(true, false))
  [top, _, roles, threads] = render(outcome_of(report, ["one"], ["two"]), :by_batch)
      .split_text("\n\n")
    else panic("three tables")
  parts = render(outcome_of(report, ["one"], ["two"]), :by_name).split_text("\n\n")
  expect parts == [top, parts[1], roles, threads]
}

test "without storage counts, no factor is printed as a number" {
  (headline, some(rest)) = render(outcome_of(build(three_batches(), 5s, false)), :by_batch)
      .cut('\n')
    else panic("one line")
  expect headline == "Factor: unavailable, since the file system supplied no storage counts."
  expect rest.count("unavailable") == 10 and not rest.contains(".")
}

test "a file system that does supply counts isn't blamed for batches that stored nothing" {
  var ledger = Ledger.new(Roles {}, still(stored(0)))
  ledger.timeline.begin("a")
  ledger.timeline.end(1, 0s)
  expect render(outcome_of(build(ledger, 0s, true)), :by_batch).lines()[0]
    == "Factor: unavailable, since nothing was counted toward storage for any batch."
}

test "the reasons that it's incomplete come right after the headline, and then the cautions" {
  lines = render(outcome_of(build(three_batches(), 5s, true), ["one", "two"], ["three"]), :by_batch)
    .lines()
  expect lines[2..6] == ["Incomplete: one.", "Incomplete: two.", "Caution: three.", ""]
}

fn thread_table(command_line: Text) -> List<Text> {
  text = render(
    outcome_of(build(batch_with_child(), 5s, true), command_lines: Map.of_pairs([
      (child, command_line),
    ])),
    :by_batch,
  )
  text.lines().last_items(4).map(line => copy line)
}

test "a descendant's thread has one row, with its process and its last command line" {
  expect thread_table("db: idle") == [
    "Thread         Name  Role  Process  Command line  Write calls  To storage  Canceled",
    "8              db    db    7        db: idle               30          30         0",
    "unassigned                                                  0           0         0",
    "process total                                              30          30         0",
  ]
}

test "any command line takes one line, and 60 characters at most" (command_line: Text, times: u8) {
  expect thread_table(command_line.repeat(times))[0].starts_with("Thread")
  expect shortened(command_line.repeat(times)).char_count() <= 60
}

expect shortened("é".repeat(60)) == "é".repeat(60)
expect shortened("é".repeat(61)) == "é".repeat(57) + "..."
expect shortened("sh -c a\nb") == "sh -c a b"
