// The Go side of legacy.stet, which passes each call on to the older module.
package main

import "ridefare/legacy"

func Distance(points []Point) Int {
	converted := make([]legacy.Point, len(points))
	for i, point := range points {
		converted[i] = legacy.Point(point)
	}
	return Int(legacy.Distance(converted))
}

func Fare(region string, millimeters Int) (Int, error) {
	tariff, err := legacy.TariffFor(region)
	if err != nil {
		return 0, err
	}
	return Int(tariff.Fare(int64(millimeters))), nil
}
