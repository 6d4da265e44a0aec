// The page says this if it knows of the waiting request, and the server says it if not.
pub const not_sent =
  "That wasn't sent. A message goes only with a new request, and you have one waiting."
