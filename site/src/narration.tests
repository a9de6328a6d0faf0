fn refusal(reason: Reason) -> (Text, Text) {
  event = Event.refused(:ada, :bo, reason)
  (line(event)?.text else "", remarks(event)[0].words)
}

test refusal {
  :unsaid   => ("Bo refused Ada.", "No, thanks.")
  :distrust => ("Bo refused Ada: too many broken promises.", "No way. I remember!")
  :danger   => ("Bo refused Ada: it’s too risky.", "We’d never make it!")
  :no_gain  => ("Bo refused Ada: there’s nothing to gain.", "What’s in it for me?")
}
