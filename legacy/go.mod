module ridefare/legacy

go 1.23
