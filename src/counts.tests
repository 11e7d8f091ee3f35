import ./samples { spelled }

fn counted(letters: Str) -> Counts {
  of(Survey(spelled(letters)), Trellis { width: 50.0, height: 20.0 })
}

test "tips and flowers are counted wherever they are" {
  expect counted("S[F][B][ST]SS[F]T") == Counts { tips: 2, flowers: 2, shoots_beyond: 1, cover: 11 }
  expect counted("") == Counts { tips: 0, flowers: 0, shoots_beyond: 0, cover: 0 }
}

test "a shoot counts once, however much of it is beyond the trellis" {
  expect counted("SST").shoots_beyond == 0
  expect counted("SSS[L][B][F]SST").shoots_beyond == 1
  expect counted("S[SSS]ST").shoots_beyond == 1
  expect counted("S[SSS]SS[T]ST").shoots_beyond == 3
}

test "a shoot that hangs back into the trellis still counts" {
  expect counted("SSS[[SS]]").shoots_beyond == 2
}
