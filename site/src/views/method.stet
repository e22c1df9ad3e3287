// Explains the terms, for a reader who isn't a telephone engineer.
pub view Method() {
  <section class="method" aria-label="How it's worked out">
    <div>
      <h2>"Calls in progress"</h2>
      <p>
        "A call holds one line from its start up to its end. One that ends just as another starts "
        "doesn't overlap it. The peak is the most that are in progress in any one second."
      </p>
    </div>
    <div>
      <h2>"The busiest hour"</h2>
      <p>
        "It's the sixty minutes with the most talk, and may start on any minute. Its traffic is "
        "in erlangs, which is the average number of calls in progress."
      </p>
    </div>
    <div>
      <h2>"Why not rent the peak?"</h2>
      <p>
        "One day's peak is partly luck. Erlang B gives the chance that every line is busy if the "
        "busiest hour's calls come at random, and those who are turned away don't redial."
      </p>
    </div>
  </section>
}
