// Lemmas that lead from unpacking one message to unpacking a bundle.
part of spool

proof fn unpacking_adds_up(
  first: State,
  second: State,
  third: State,
  sender: Name,
  hub: Name,
  earlier: [Message],
  message: Message,
) {
  require has_unpacked(first, second, sender, hub, earlier)
  require has_unpacked(second, third, sender, hub, [message])
  claim has_unpacked(first, third, sender, hub, earlier + [message])
}
