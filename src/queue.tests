test "an order waits until its own region or bidder wakes it, and then goes first" {
  var queue = Queue.new(4, 2, 2)
  expect queue.pop() == 0
  queue.wait_for_region(0, 1)
  expect queue.pop() == 1
  queue.wait_for_bidder(1, 0)

  queue.wake_region(0)
  queue.wake_bidder(1)
  expect queue.pop() == 2

  queue.wake_bidder(0)
  queue.wake_region(1)
  expect [queue.pop(), queue.pop(), queue.pop(), queue.pop()] == [0, 1, 3, none]
}
