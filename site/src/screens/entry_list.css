.pictured {
  --quilt-size: 2.6rem;
  --rosette-size: 1.4rem;
  display: flex;
  align-items: center;
  gap: 0.6rem;
  padding-block: 0.15rem;
}

small { display: block; }
