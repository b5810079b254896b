import ./calendar { nights }
import ./testing/plans { laid }

test "each night comes back from its code, whatever its title" (title: Text) {
  for night in nights {
    plan = Plan { ..night.plan(), title }
    expect decode(encode(plan)) == plan
  }
}

test "a code that has been sent to someone still gives its night" {
  var plan = nights[30].plan()
  plan.bed.cold_feet = :otto
  plan.bed.gap = 6
  plan.start.stripes[2] = laid(5, 8, [5, 8], Pair { otto: -1 })
  sent = "E4pWhXsidGl0bGUiOiJUaGUgYW5uaXZlcnNhcnkiLCJiZWQiOnsid2lkdGgiOjgsImNhdCI6"
    + "eyJjb2x1bW4iOjMsInJvdyI6ImtuZWVzIn0sImNvbGRfZmVldCI6Im90dG8iLCJnYXAiOjYs"
    + "InNwcmluZyI6NX0sImNvbHVtbnMiOnsiYWRhIjoxLCJvdHRvIjo3fSwidG9kZGxlciI6Mywi"
    + "c3RyaXBlcyI6W1sxLDQsW10sMSwwXSxbMSw1LFtdLDAsMF0sWzUsOCxbNSw4XSwwLC0xXV19"
  expect decode(sent) == plan
}

test "a code that's cut short, added to or changed anywhere gives no night" {
  code = encode(Plan { ..nights[0].plan(), title: each("Zoë", "Zoë!", "Zoë!!") })
  expect decode(code + "A") is none and decode(code + "=") is none
  for at in 0..code.size {
    expect decode(code[..at]) is none
    for other in "A B g 0 _ %".words() {
      changed = code[..at] + other + code[at + 1..]
      expect changed == code or decode(changed) is none
    }
  }
}

test "a code ends in a letter or a digit, which no message will take for punctuation" {
  for night in nights {
    expect encode(night.plan()).bytes.last() is some('9' | 'Q' | '0')
  }
}
