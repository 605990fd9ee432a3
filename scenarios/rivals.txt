offices london paris
parent Acme owns Acme Rail and Acme Air
delay 100ms
request claim in london for Acme Rail against Bolt
at 5ms request reply in paris for Crux against Acme Air
