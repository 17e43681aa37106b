# Odd Cheese Out

An HTTP service that runs three-sample blind tastings at a market stall, and decides whether customers can really tell two cheeses apart.
