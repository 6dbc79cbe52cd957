import ./fixtures { exception_to, term }
import ./listing { Wording }

test "an exception that names no seller goes by its listing's, or else could be anyone's" {
  (ann, sato) = (Viewer { id: "ann", role: :screener }, Viewer { id: "sato", role: :screener })
  older = Exception { ..exception_to(term("象牙"), :phrase("象牙色")), listing: "1", seller: none }
  var market = State {}
  expect exception_audience(market, sato, older) is :seller
  market.listings.put("1", Private("ann", Listing(Wording { title: "象牙色" }, [], Moment.epoch())))
  expect exception_audience(market, ann, older) is :seller
  expect exception_audience(market, sato, older) is :reviewer
}
