fn typed(note: Str, title: Str) -> Draft {
  var writing = Draft()
  writing.revise(:retype(:note, note))
  writing.revise(:retype(:title, title))
  writing
}

fn standing_of(note: Str, title: Str) -> (Stake, Hitch?) {
  writing = typed(note, title)
  (stake_in(writing), hitch_in(writing))
}

test standing_of {
  "", "  "               => (:nothing, none)
  "", "THE SHED"         => (:only_typing, some(:ask))
  "", "A/B"              => (:only_typing, some(:mend(:title, 0)))
  "Dig here", "THE SHED" => (:sheets, none)
  "café", ""             => (:sheets, some(:mend(:note, 0)))
}
