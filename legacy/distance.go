// Package legacy is the older fare calculation. It sums every hop in a trip, and applies the
// region's tariff.
package legacy

import "math"

const earthRadiusMillimeters = 6_371_008_800

// Point is a location in degrees.
type Point struct {
	Latitude, Longitude float64
}

// Distance adds up the hops between the points, in the order given, in millimeters.
func Distance(points []Point) int64 {
	var total int64
	for i := 1; i < len(points); i++ {
		total += hop(points[i-1], points[i])
	}
	return total
}

// hop is the great-circle distance by the haversine formula, rounded up to a millimeter.
func hop(from, to Point) int64 {
	north := math.Sin(radians(to.Latitude-from.Latitude) / 2)
	east := math.Sin(radians(to.Longitude-from.Longitude) / 2)
	narrowing := math.Cos(radians(from.Latitude)) * math.Cos(radians(to.Latitude))
	haversine := math.Min(north*north+narrowing*east*east, 1)
	return int64(math.Ceil(2 * earthRadiusMillimeters * math.Asin(math.Sqrt(haversine))))
}

func radians(degrees float64) float64 {
	return degrees * (math.Pi / 180)
}
