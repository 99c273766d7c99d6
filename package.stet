stet 55 sha384:26ddffcae810c9e652173bd82c143449b901fbec22662ef3d37be99e9c436ea6b13803723d2f2c6d0cbd96cded67af8a

// The program reads only the file of submissions, and reaches no network.
limits src/main.stet
  may read $--submissions

  // No witness or reader can sign as the publisher, and only a witness's own answer signs for it.
  only src/publication may use src/checkpoint.Checkpoint.sign
  only src/publisher may use src/publication.stet
  only src/simulation may use src/publisher.Publisher.new
  only src/publisher may use src/receipts.Receipts.new
  only src/nodes may use src/signatures.Signatures.sign
