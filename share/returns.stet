// How long a customer has to send back a ring that's been exchanged or refunded.
pub const days_to_return = 30
