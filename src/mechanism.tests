const small = Extent { width: 40, height: 20 }

fn loaded(left: RollSize) -> Mechanism { Mechanism { roll: Roll { stock: small, left } } }

test "the last label of a roll is finished, and then the paper is out" {
  var mechanism = loaded(1)
  expect mechanism.feed(small, 19) is :partway
  expect mechanism.feed(small, 1) is :finished
  expect mechanism.obstacle(small) == :out_of_paper
}

test "stock of any other size is wrong, even if it's larger or only turned" {
  var mechanism = loaded(1)
  (width, height) = each((39, 20), (40, 19), (41, 20), (20, 40))
  expect mechanism.obstacle(Extent { width, height }) == :wrong_stock
  expect mechanism.feed(Extent { width, height }, 1) is :blocked
}

test "a fault spoils the label that has been started, and closing a closed head doesn't" {
  var mechanism = loaded(3)
  expect mechanism.feed(small, 7) is :partway
  expect mechanism.handle(:close) == 0
  expect mechanism.handle(each(:open, :jam, :run_out)) == 7
  expect mechanism.feed(small, 20) is :blocked
}
