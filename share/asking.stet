// The rule about Enter. A request is sent by a choice's own button, or by Enter in the message
// field, which asks for the suggested choice. Only a button may replace a request that's waiting,
// since whoever presses Enter may mean only to add a message.
import calls

pub table Sending | may_replace: Bool {
  by_button       | true
  by_enter        | false
}

// The page checks this before it sends, and the server checks it again, in case there's a request
// that the page hasn't heard of.
pub fn check_may_send(is_one_waiting: Bool, may_replace: Bool) {
  if is_one_waiting and not may_replace {
    fail calls.invalid(
      "That wasn't sent. A message goes only with a new request, and you have one waiting."
    )
  }
}
