import system { FakeLog, FakeStdout }

test "the demo shows where the mail lands, and why" {
  var stdout = FakeStdout.new()
  code = with Console = edit stdout, Log = FakeLog.new() { main() }
  expect code == 0
  expect stdout.out.utf8_lossy() == """
    Inbox: picnic, phone
    Bills: water, roof
    Approvals: roof
    Discarded: prize

    picnic
      label family (rule "family"): planned

    water
      label bill (rule "spot bills"): planned
      copy to Bills (rule "spot bills"): merged with "file bills"
      move to Bills (rule "file bills"): planned

    roof
      label bill (rule "spot bills"): planned
      copy to Bills (rule "spot bills"): planned
      discard (rule "spam"): canceled, overruled by "file bills"
      move to Approvals (rule "file bills"): planned

    prize
      discard (rule "spam"): planned

    phone
      label bill (rule "spot bills"): canceled, since "file bills" failed
      copy to Bills (rule "spot bills"): canceled, since "file bills" failed
      kept, because rule "file bills" failed: the field "amount" isn't a number

    """
}
