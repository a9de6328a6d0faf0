fn refusal(reason: Reason) -> (Text, Text) {
  event = Event.refused(:ada, :bo, reason)
  (line(event)?.text else "", remarks(event)[0].words)
}

test refusal {
  :unsaid   => ("Bo refused Ada.", "No, thanks.")
  :distrust => ("Bo refused Ada: too many broken promises.", "No way. I remember!")
  :danger   => ("Bo refused Ada: it’s too risky.", "We’d never make it!")
  :no_gain  => ("Bo refused Ada: there’s nothing to gain.", "What’s in it for me?")
}

fn truce_refusal(reason: Reason) -> (Text, Text) {
  truce = Truce { seller: :effie, asker: :ada, partner: :bo, price: 3 }
  event = Event.refused_truce(truce, :bo, reason)
  (
    line(event)?.text else "",
    remarks(event).first_where(remark => remark.child == :bo)?.words else "",
  )
}

test truce_refusal {
  :unsaid   => ("Bo refused Effie’s truce for 3.", "No, thanks.")
  :distrust => ("Bo refused Effie’s truce for 3: too many broken promises.", "No way. I remember!")
  :needless => ("Bo refused Effie’s truce for 3: the swap needs none.", "We’ll make it anyway!")
  :too_dear => ("Bo refused Effie’s truce for 3: it costs too much.", "Not at that price!")
  :no_gain  => ("Bo refused Effie’s truce for 3: there’s nothing to gain.", "What’s in it for me?")
}
