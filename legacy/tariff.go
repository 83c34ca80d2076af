package legacy

import "fmt"

// Tariff is what a region charges. Its amounts are in rupiah.
type Tariff struct {
	BaseFare     int64 // covers the first BaseMeters
	BaseMeters   int64
	PerKilometer int64 // for the distance after that
}

// Fares are rounded up to an amount that can be paid in coins.
const fareStep = 500

var tariffs = map[string]Tariff{
	"jakarta":  {BaseFare: 10_500, BaseMeters: 4_000, PerKilometer: 2_650},
	"bandung":  {BaseFare: 8_000, BaseMeters: 4_000, PerKilometer: 2_000},
	"surabaya": {BaseFare: 8_000, BaseMeters: 3_000, PerKilometer: 2_100},
	"denpasar": {BaseFare: 9_000, BaseMeters: 3_000, PerKilometer: 2_400},
	"makassar": {BaseFare: 9_500, BaseMeters: 4_000, PerKilometer: 2_300},
}

// TariffFor finds a region's tariff by its name.
func TariffFor(region string) (Tariff, error) {
	tariff, ok := tariffs[region]
	if !ok {
		return Tariff{}, fmt.Errorf("no tariff for region %q", region)
	}
	return tariff, nil
}

// Fare prices a distance in rupiah. Only whole meters count.
func (t Tariff) Fare(millimeters int64) int64 {
	extraMeters := max(millimeters/1000-t.BaseMeters, 0)
	fare := t.BaseFare + divideUp(extraMeters*t.PerKilometer, 1000)
	return divideUp(fare, fareStep) * fareStep
}

func divideUp(amount, divisor int64) int64 {
	return (amount + divisor - 1) / divisor
}
