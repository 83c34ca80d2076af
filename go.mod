module ridefare

go 1.23

require ridefare/legacy v0.0.0

replace ridefare/legacy => ./legacy
