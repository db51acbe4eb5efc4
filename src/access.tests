expect caller_named("source.shop.example") == :source("shop.example")
expect caller_named("analyst.ann") == :analyst
expect caller_named("source.analyst.ann") == :source("analyst.ann")
expect caller_named("source.") is none
expect caller_named("ann") is none
