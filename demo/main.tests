import system { FakeLog, FakeStdout }

test "the demo converts both ways" {
  var stdout = FakeStdout.new()
  code = with Console = edit stdout, Log = FakeLog.new() { main() }
  expect code == 0
  expect stdout.out.utf8_lossy() == """
    (S (NP (D the) (N dog)) (VP (V chased) (N cats)))
      the depends on dog
      dog depends on chased
      chased is the root
      cats depends on chased
    Restored exactly: true
    A tune:
      F depends on E
      B depends on C
      E depends on C
      C is the root
    (cadence (tension F) (tension B) (rest E) (rest C))
      F was lifted from E to C
    Restored exactly: true
    1\tthe\t_\t_\tDT\t_\t2\t_\t_\t_
    2\tdog\t_\t_\tNN\t_\t3\t_\t_\t_
    3\tbarked\t_\t_\tVBD\t_\t0\t_\t_\t_

    1\tyes\t_\t_\tUH\t_\t0\t_\t_\t_


    (S (NP (DT the) (NN dog)) (VBD barked))
    (UH yes)


    """
}
