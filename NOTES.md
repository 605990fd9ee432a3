# Notes

## Rules that must always hold
In rules 1 to 6, a reopen counts as a request.

1. Two engagements that conflict, directly or through listed parent companies, are never open at the
   same time: the second is only accepted once the first has closed. That holds whatever is delayed,
   lost or restarted, and whichever of a party's matching spellings each line uses.
2. No request against a former client is accepted if it was filed during the cooling.
3. Silence is never consent: nothing is accepted or refused until every other office has
   acknowledged it.
4. Every acceptance, refusal, wait, close and reopen is explained. A refusal names the party that
   caused it, and a rival request that was really accepted and that, at the request's turn, hadn't
   closed or was still cooling.
5. A decision is final, and so is its reason, whatever is closed or reopened later. No row gives a
   close that a later verdict could take back, and a restart loses no request, decision, close,
   withdrawal or reopen.
6. Once every office is up and can reach the others, every request that isn't withdrawn gets its
   answer.
7. A withdrawn request is never accepted or refused, and counts against no request.
8. A reopened engagement has exactly the parties that it had before.
9. A scenario with a list of parties never runs if it names a party that isn't on it. If the list
   has them all, it changes no verdict.

## Other rules

### Turns and refusals
- Within one millisecond, every office's first request takes its turn, in the order in which the
  offices are listed, then every office's second, and so on. Each is stamped a microsecond after the
  last, so an office's 1,001st counts as its first of the next millisecond.
- A refusal waits for every acknowledgment, even if the rival is already known to be accepted.
- If several rivals stand in a request's way, its refusal names one of them. So when the cooling that
  it gives has ended, another rival may still be open or cooling.

### Closes, cooling and reopens
- Closing an accepted request or a reopen takes a turn, as a request would. A rival whose turn comes
  first is still refused, however late it's decided. Closing any other request takes no turn.
- A request that waits behind a withdrawn one in another office goes on once its office has read of
  the withdrawal.
- Cooling goes by the clock and not by the stamps, and a held request counts as filed when its office
  restarts. A cooling of 0 refuses nothing.
- A close never withdraws a reopen. If the reopen is still waiting, the close takes its turn at once,
  and the reopen is still decided. If that's accepted, the engagement counts as open between the two
  turns, and cools from that close. Meanwhile it only holds up the requests that it would then refuse.
- A reopen that's undecided or refused leaves the engagement's last close and cooling as they were. So
  the engagement may refuse a request as a former client without waiting for the reopen's outcome.
  After a refused reopen, the close changes nothing, and the next reopen is checked afresh.
- A held reopen doesn't show in its row. If the close before it is held too, an open engagement's row
  still reads `to be closed, as its office is down`.
- If a request is closed twice with no reopen between, the mistake is on the later line, whatever
  their times.

### The network
- A message is lost if, when it's sent or when it arrives, its link is cut or its receiver is down.
- An office sends a peer at most one message in each quarter of their link's longest delay. That's
  rounded down to whole milliseconds, and a message that's already due isn't put off by a new delay.
- A run ends when no message could change anything more.

### Names
- Parties' names match whatever their invisible characters and typesetting: wide and narrow letters
  are alike, as is i with or without its dot. Offices and requests match exactly.
- The full stops and commas that a match leaves out include those of Chinese, Japanese, Arabic,
  Armenian, Ethiopic and Indic writing. The Hebrew quote and apostrophe (U+05F4, U+05F3) and the
  Armenian apostrophe (U+055A) match as quotes, and the Arabic stretch (U+0640) as a dash.
- Between two digits, of any script, all apostrophes and quotes are alike, as are all dashes, and a
  run of spaces is one.
- A `parties` line names at least one party, written just as in a request. Listing one twice does no
  harm.
- With no list, a party is printed as it's first read: the `parent` lines come before the requests,
  and in each, what's owned comes before its owners.
- Only `and` joins parties. `X & Y`, `X AND Y`, `X,Y` and `"X" "Y"` are mistakes, and so are
  `X and for Y` and `Y at 5s`, in any case.
- If `"X and Y"` is a party anywhere in a scenario, `X and Y` without quotes is a mistake. So it is
  for any matching spelling that has `and` as a word, such as `X-and-Y`. The two parties are then
  written `"X" and "Y"`. `Sandy` doesn't make `S and Y` need quotes.
- An office called `and` is a mistake, in any case or typesetting, with or without quotes. So is one
  with a comma in its name, of any script that's named above.
