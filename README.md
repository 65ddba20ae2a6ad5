# Linked Guidance Publisher

Publishes a set of interlinked guidance pages and translations in an order that never sends a reader to a missing page. It's being built.
