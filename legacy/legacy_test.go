package legacy

import "testing"

func TestDistance(t *testing.T) {
	// A degree of a great circle is 111,195.0802 m.
	cases := []struct {
		name   string
		points []Point
		want   int64
	}{
		{"no points", nil, 0},
		{"one point", []Point{{-6, 106}}, 0},
		{"a degree north", []Point{{-6, 106}, {-5, 106}}, 111_195_081},
		{"a jump is billed both ways", []Point{{0, 106}, {0, 107}, {0, 106}}, 222_390_162},
		{"to the far side of the Earth", []Point{{0, 0}, {0, 180}}, 20_015_114_443},
	}
	for _, c := range cases {
		if got := Distance(c.points); got != c.want {
			t.Errorf("%s: got %d mm, want %d", c.name, got, c.want)
		}
	}
}

func TestFare(t *testing.T) {
	cases := []struct {
		region            string
		millimeters, want int64
	}{
		{"jakarta", 0, 10_500},
		{"jakarta", 4_000_999, 10_500},
		{"jakarta", 4_001_000, 11_000},
		{"jakarta", 10_000_000, 26_500},
		{"bandung", 10_000_000, 20_000},
		{"surabaya", 10_000_000, 23_000},
		{"denpasar", 10_000_000, 26_000},
		{"makassar", 10_000_000, 23_500},
	}
	for _, c := range cases {
		tariff, err := TariffFor(c.region)
		if err != nil {
			t.Fatal(err)
		}
		if got := tariff.Fare(c.millimeters); got != c.want {
			t.Errorf("%s, %d mm: got Rp%d, want Rp%d", c.region, c.millimeters, got, c.want)
		}
	}
}

func TestUnknownRegion(t *testing.T) {
	if _, err := TariffFor("atlantis"); err == nil {
		t.Error("a region with no tariff was accepted")
	}
}
