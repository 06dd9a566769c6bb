// How fast the paper moves, and which label its time counts for.
import server/scenarios { set_disk_fault, wait }
import ./helpers { TestHeight, TestSpeed, load_roll, number_in, send, with_server }

with scenarios

test "short labels come out at the printer's speed too" {
  with_server(() => {
    expect send("TEMPLATE t 9 9\nEND") == "OK"
    load_roll(9, 9, 999)
    expect send("PRINT t 999") == "OK 1"
    wait(2155ms)  // With the request's 100 ms, that's time for 1,804 rows.
    expect send("BATCH 1") == "OK 1 queued template=t quantity=999 good=200 spoiled=0"
  })
}

test "the paper is never ahead of its speed, and never more than a step behind" (
  speed: TestSpeed,
  height: TestHeight,
) {
  set_time_limit(120s)
  with_server(speed, () => {
    expect send("TEMPLATE t 9 {height}\nEND") == "OK"
    load_roll(9, height, 9999)
    expect send("PRINT t 9999") == "OK 1"
    wait(400ms)
    status = send("STATUS")
    rows = (9999 - number_in(status, "left")) * height + number_in(status, "row")

    // It has had half a second, give or take 5 ms for the requests and the last save. The simulated
    // disk can save 250 labels a second.
    step = min(height, speed.ceil_div(10))
    expect rows <= speed * 505 / 1000
    expect rows + step > min(speed, 250 * height) * 495 / 1000
  })
}

// Stores the template dot, and loads its stock. At a speed of 1, its one row takes a single step of
// a second.
fn set_up_dot() {
  expect send("TEMPLATE dot 1 1\nEND") == "OK"
  load_roll(1, 1, 9)
}

// Expects the batch's label to come out between 0.95 s and 1.05 s after the last request.
fn expect_label_in_a_second(batch: Int) {
  wait(850ms)
  expect send("LABELS {batch}") == "OK 0"
  expect send("LABELS {batch}") == "OK 1\n1 good position=1 serial=none"
}

test "a new batch gets none of the time that was spent on a canceled one" {
  with_server(speed: 1, () => {
    set_up_dot()
    expect send("PRINT dot 1") == "OK 1"
    expect send("CANCEL 1") == "OK"
    wait(700ms)
    expect send("PRINT dot 1") == "OK 2"
    expect_label_in_a_second(2)
  })
}

test "a waiting batch starts when the one ahead of it is canceled" {
  with_server(speed: 1, () => {
    set_up_dot()
    expect send("PRINT dot 1\nPRINT dot 1") == "OK 1\nOK 2"
    wait(500ms)
    expect send("CANCEL 1") == "OK"
    expect_label_in_a_second(2)
  })
}

test "a step that a fault interrupts starts again once the fault is cleared" {
  with_server(speed: 1, () => {
    set_up_dot()
    expect send("PRINT dot 1") == "OK 1"
    expect send(each("OPEN", "JAM", "RUNOUT")) == "OK"
    wait(500ms)
    load_roll(1, 1, 9)
    expect_label_in_a_second(1)
  })
}

test "a step that ends while a cancellation is being saved isn't given to the next batch" {
  with_server(speed: 1, () => {
    set_up_dot()
    expect send("PRINT dot 1\nPRINT dot 1") == "OK 1\nOK 2"
    wait(850ms)
    set_disk_fault(:slow(100ms))
    expect send("CANCEL 1") == "OK"
    set_disk_fault(:ok)
    expect_label_in_a_second(2)
  })
}

test "the paper doesn't rush to make up for a stall" {
  with_server(speed: 1, () => {
    set_up_dot()
    expect send("PRINT dot 1\nPRINT dot 1\nPRINT dot 1") == "OK 1\nOK 2\nOK 3"
    set_disk_fault(:slow(5s))
    wait(1s)
    set_disk_fault(:ok)

    // The first label is saved after 6 s, and the second was printed meanwhile.
    wait(5s)
    expect_label_in_a_second(3)
  })
}

test "requests that leave the label under the head alone don't slow it down" {
  with_server(speed: 1, () => {
    set_up_dot()
    expect send("PRINT dot 1") == "OK 1"
    wait(500ms)
    expect send("PRINT dot 1\nCANCEL 2\nCLOSE\nDELETE dot") == "OK 2\nOK\nOK\nOK"
    wait(350ms)
    expect send("LABELS 1") == "OK 1\n1 good position=1 serial=none"
  })
}
