/* Weeks from before there were figures lack them all, which mustn't push the rates out of reach. */
ul { max-height: 14rem; overflow-y: auto }
small { max-height: 6rem; overflow-y: auto }
