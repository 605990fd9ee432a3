# Tokyo files a request that nobody hears of, and goes down. If the others took its silence as
# consent, London would accept the other side of the same dispute.
offices london paris tokyo
delay 40ms

cut tokyo london
cut tokyo paris
request patent in tokyo for Bolt against Acme
at 1s crash tokyo
at 2s request defence in london for Acme against Bolt

# This one only conflicts with defence, so it can be accepted once that's refused.
at 3s request supply in paris for Crux against Acme

at 1m heal tokyo london
at 1m heal tokyo paris
at 2m restart tokyo
