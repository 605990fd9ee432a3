# Two offices are asked to take opposite sides before either has heard from the other.
offices london paris tokyo
parent Acme owns Acme Rail and Acme Air

request rail-claim in london for Acme Rail against Bolt
at 5ms request air-claim in paris for Crux against Acme Air
