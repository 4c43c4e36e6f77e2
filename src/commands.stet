// What the seller can tell the auction to do.
import ./auction { Auction }
import ./rack { Bundle, Garment }

pub type SellerCommand = add_garment(Garment) | add_bundle(Bundle) | start | pause | clear

pub fn carry_out(command: SellerCommand, edit auction: Auction) {
  // What's hung up is just what the seller described.
  claim before Auction.add_garment(_, garment) { command == :add_garment(garment) }
  claim before Auction.add_bundle(_, bundle) { command == :add_bundle(bundle) }

  match command {
    :add_garment(garment) => auction.add_garment(garment)
    :add_bundle(bundle) => auction.add_bundle(bundle)
    :start => auction.start()
    :pause => auction.pause()
    :clear => auction.clear()
  }
}
