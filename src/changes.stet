// The changes that the seller makes to the store. Each is on disk by the time that it returns.
import server/rules
import ./commands { SellerCommand }
import ./state { State, database }

pub fn manage(command: SellerCommand) {
  claim before commands.carry_out(given, _) { given == command }

  database.change(rules.no_caller(), (state, _) => {
    state.edit_auction(auction => commands.carry_out(command, edit auction))
  })
}

pub fn mark_sales(numbers: [Int], is_paid: Bool) {
  claim before State.mark_sales(_, given, paid) { given == numbers and paid == is_paid }

  database.change(rules.no_caller(), (state, _) => state.mark_sales(numbers, is_paid))
}

pub fn cancel_sale(number: Int) {
  claim before State.cancel_sale(_, given) { given == number }

  database.change(rules.no_caller(), (state, _) => state.cancel_sale(number))
}
