// A list that an earlier page issued has to print and download as it did then.
import json
import test_tabs
import ./rules/audit { read_backup }
import ./rules/fixtures { call_back, sail_on, sealed }
import ./steps { ReadList, open_book, open_saved, read_list }

with test_tabs

// The page saved this before lots had containers. Don't bring it, or the list below, up to date.
const older_book = `{"holdings":[[1,{"delivery":{"waybill":"WB-1","society":"Nkabom",`
  + `"district":"Tepa","received":"2026-12-01","bags":100,"weight":6250.0,`
  + `"readings":[["moisture",7.0],["bean_count",95.0],["mouldy",1.0],["slaty",`
  + `1.0],["other_defects",1.0]],"certificates":[{"scheme":"fairtrade",`
  + `"number":"C-2026-01-01","valid_from":"2026-01-01",`
  + `"valid_until":"2027-01-05"}]},"runs":[{"bags":100,"place":{"lot":1}}]}],[2,`
  + `{"delivery":{"waybill":"WB-2","society":"Nkabom","district":"Tepa",`
  + `"received":"2026-12-01","bags":150,"weight":9375.0,"readings":[["moisture",`
  + `7.4],["bean_count",95.0],["mouldy",1.0],["slaty",1.0],["other_defects",`
  + `1.0]],"certificates":[{"scheme":"fairtrade","number":"C-2026-01-01",`
  + `"valid_from":"2026-01-01","valid_until":"2027-01-05"}]},"runs":[{"bags":100,`
  + `"place":{"lot":1}},{"bags":50,"place":"stock"}]}]],"lots":[[1,`
  + `{"shipment":1}]],"shipments":[[1,{"buyer":"Amstel","reference":"C-1",`
  + `"destination":"Amsterdam","ships_on":"2027-01-05","contract":{"bags":200,`
  + `"limits":[["moisture",7.5]],"districts":[],"schemes":["fairtrade"]}}]],`
  + `"last_delivery":2,"last_lot":1,"last_shipment":1,"is_sample":false,`
  + `"issues":[{"id":1,"number":1,"issued_on":"2027-01-08",`
  + `"voyage":{"vessel":"Volta Star","bill":"BL-77"},`
  + `"shipment":{"buyer":"Amstel","reference":"C-1","destination":"Amsterdam",`
  + `"ships_on":"2027-01-05","contract":{"bags":200,"limits":[["moisture",7.5]],`
  + `"districts":[],"schemes":["fairtrade"]}},"cargo":[{"id":1,`
  + `"delivery":{"waybill":"WB-1","society":"Nkabom","district":"Tepa",`
  + `"received":"2026-12-01","bags":100,"weight":6250.0,"readings":[["moisture",`
  + `7.0],["bean_count",95.0],["mouldy",1.0],["slaty",1.0],["other_defects",`
  + `1.0]],"certificates":[{"scheme":"fairtrade","number":"C-2026-01-01",`
  + `"valid_from":"2026-01-01","valid_until":"2027-01-05"}]},"place":{"lot":1},`
  + `"ranges":[{"first":1,"last":100}],"bags":100,"weight":62500},{"id":2,`
  + `"delivery":{"waybill":"WB-2","society":"Nkabom","district":"Tepa",`
  + `"received":"2026-12-01","bags":150,"weight":9375.0,"readings":[["moisture",`
  + `7.4],["bean_count",95.0],["mouldy",1.0],["slaty",1.0],["other_defects",`
  + `1.0]],"certificates":[{"scheme":"fairtrade","number":"C-2026-01-01",`
  + `"valid_from":"2026-01-01","valid_until":"2027-01-05"}]},"place":{"lot":1},`
  + `"ranges":[{"first":1,"last":100}],"bags":100,"weight":62500}],`
  + `"claims":[{"district":"Tepa"},{"region":"ashanti"},{"grade":"one"},`
  + `{"certified":"fairtrade"}]}]}`

const as_issued = ReadList {
  paper: "Packing list S-1 Ghana cocoa beans · Issued 8 Jan 2027 Buyer Amstel Contract C-1 "
    + "Destination Amsterdam Shipping date 5 Jan 2027 Vessel Volta Star Bill of lading BL-77 "
    + "Issue 1 Lot Delivery Society Bag nos. Bags Net weight Moisture Valid certificates Lot "
    + "1 D-01 WB-1 Nkabom Tepa 1–100 100 6,250.0 kg 7.0% FT C-2026-01-01 to 5 Jan 2027 Lot 1 "
    + "D-02 WB-2 Nkabom Tepa 1–100 100 6,250.0 kg 7.4% FT C-2026-01-01 to 5 Jan 2027 Total: "
    + "200 bags · 12,500.0 kg Average moisture 7.20% Highest moisture 7.40% Bean count 95.00 "
    + "per 100 g Mouldy beans 1.00% Slaty beans 1.00% Other defects 1.00% True of every bag: "
    + "Tepa district, Ashanti region, Grade I, Fairtrade certified. FT is Fairtrade, RA is "
    + "Rainforest Alliance and ORG is Organic. The bean count is averaged by weight, and "
    + "each defect is the worst delivery's. Part of a delivery is given its share of the "
    + "whole delivery's weight. Prepared by Checked by",
  file: "\u{feff}"
    + "lot,delivery,waybill,society,district,bag_numbers,bags,net_kg,moisture,certificates\r\n"
    + "Lot 1,D-01,WB-1,Nkabom,Tepa,1–100,100,6250.0,7.0,FT C-2026-01-01 to 5 Jan 2027\r\n"
    + "Lot 1,D-02,WB-2,Nkabom,Tepa,1–100,100,6250.0,7.4,FT C-2026-01-01 to 5 Jan 2027\r\n"
    + "\r\nPacking list S-1\r\nIssued,8 Jan 2027\r\nBuyer,Amstel\r\nContract,C-1\r\n"
    + "Destination,Amsterdam\r\nShipping date,5 Jan 2027\r\nVessel,Volta Star\r\n"
    + "Bill of lading,BL-77\r\nIssue,1\r\n",
  file_name: "packing-list-S-1-issue-1.csv",
}

test "a list that was issued before lots had containers is the same, even once it's saved again" {
  tab = open_saved(each(Text(older_book), json.encode(read_backup(older_book))))
  expect read_list(tab, "Issue 1 of S-1") == as_issued
}

test "cancelling such a list only marks it, and the next issue has the table and the columns" {
  var book = read_backup(older_book)
  call_back(edit book)
  book.stow(1, sealed)
  _ = sail_on(edit book, "2027-01-05")
  tab = open_book(read_backup(json.encode(book)))
  (first, second) = (read_list(tab, "Issue 1 of S-1"), read_list(tab, "Issue 2 of S-1"))
  mark = "Cancelled on 8 Jan 2027: Wrong readings"
  expect first.paper.replace("{mark} ", "") == as_issued.paper
  expect first.file.replace("{mark}\r\n", "") == as_issued.file
  expect second.paper.contains("Lot 1 MSKU1234565 004821 200 12,500.0 kg")
  expect second.file.contains("certificates,container,seal")
}
