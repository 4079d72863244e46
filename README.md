# Lobby elevator assignment

A UDP server that answers a floor request with a car's letter and the expected wait.
