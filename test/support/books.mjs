// Large books, as the page saves them. Bags weigh 62.5 kg.

export function numbered(count, make) {
  return Array.from({ length: count }, (_, at) => make(at + 1));
}

function delivery(id, { bags = 80, moisture = 7, beans = 95, scheme = "fairtrade" } = {}) {
  return {
    waybill: `WB-${id}`, society: "Nkabom", district: "Tepa", received: "2027-01-03",
    bags, weight: bags * 62.5,
    readings: Object.entries({ moisture, bean_count: beans, mouldy: 1, slaty: 1, other_defects: 1 }),
    certificates: [
      { scheme, number: "GH-5396", valid_from: "2026-01-01", valid_until: "2027-12-31" },
    ],
  };
}

function order(bags, terms = {}) {
  return {
    buyer: "Amstel", reference: "C-1", destination: "Amsterdam", ships_on: "2027-01-05",
    contract: { bags, limits: [], districts: [], schemes: [], ...terms },
  };
}

function held(id, given, place) {
  return [id, { delivery: given, runs: [{ bags: given.bags, place }] }];
}

function book(holdings, lots, shipments, issues) {
  return {
    holdings, lots, shipments, issues,
    last_delivery: holdings.length, last_lot: lots.length, last_shipment: shipments.length,
  };
}

// Each shipment has sailed with one lot of this many deliveries.
export function sailedBook(shipments, deliveries = 10) {
  const issues = numbered(shipments, id => ({
    id, number: 1, issued_on: "2027-01-08", voyage: { vessel: "Volta Star", bill: "BL-77" },
    shipment: order(deliveries * 80),
    cargo: numbered(deliveries, at => (id - 1) * deliveries + at).map(sent => ({
      id: sent, delivery: delivery(sent), place: { lot: id },
      ranges: [{ first: 1, last: 80 }], bags: 80, weight: 50000,
    })),
    claims: [{ district: "Tepa" }, { region: "ashanti" }, { grade: "one" }, { certified: "fairtrade" }],
    stowage: [[id, { container: "", seal: "" }]],
  }));

  return book(
    issues.flatMap(issue => issue.cargo).map(part => held(part.id, part.delivery, part.place)),
    issues.map(({ id }) => [id, { shipment: id }]),
    issues.map(({ id, shipment }) => [id, shipment]),
    issues,
  );
}

// S-1 orders as many bags as are `aboard`, which go five deliveries to a lot. Each delivery is given
// as just the facts that differ from the usual.
export function loadedBook(terms, aboard, stock) {
  const holdings = [...aboard, ...stock].map((facts, at) => held(
    at + 1, delivery(at + 1, facts), at < aboard.length ? { lot: Math.floor(at / 5) + 1 } : "stock",
  ));

  const bags = holdings.slice(0, aboard.length).reduce((sum, [, it]) => sum + it.delivery.bags, 0);
  const lots = numbered(Math.ceil(aboard.length / 5), id => [id, { shipment: 1 }]);
  return book(holdings, lots, [[1, order(bags, terms)]], []);
}
